// The things that are done to the club as a whole: backing it up, restoring it and starting afresh.
import browser
import icons { Icon }
import json
import router
import uploads
import widgets/dialog
import widgets/menus
import widgets/toasts
import ../rules/club { Club }
import ../state/calendar
import ../state/changes
import ../state/saved { Saved, read_saved }
import ../state/store
import ../state/unreadable

pub view ClubMenu() {
  <menus.Popover class="ghost" aria-label="Club" popup_label="Club">
    view label() {
      <Icon name={icons.archive}/><span class="wide-only">"Club"</span>
    }
    <div class="club-menu">
      <p class="muted">
        "The club is saved only in this browser, so download a backup now and then."
      </p>
      <button
        on.click={
          download_backup()
          menus.close_popover()
        }
      >
        <Icon name={icons.download}/>
        "Download a backup"
      </button>
      <uploads.FileButton
        accept=".json"
        multiple={false}
        on.files={for file in value { restore(file) }}
      >
        <Icon name={icons.upload}/>
        "Restore a backup"
      </uploads.FileButton>
      <button class="ghost" on.click={start_empty()}>"Start an empty club"</button>
      <button class="ghost" on.click={load_example()}>"Load the example"</button>
    </div>
  </menus.Popover>
}

pub view Notices() {
  if store.is_unsaved {
    <div class="notice problem">
      <p>
        if store.is_overtaken {
          "Another tab has changed the club, so your changes here can’t be saved. Download them if you want a copy, and then reload the page to carry on from the other tab’s club."
        } else {
          "This browser isn’t saving your changes, so they’ll be lost when the page is closed."
        }
      </p>
      <button on.click={download_backup()}>"Download these changes"</button>
    </div>
  }
  if unreadable.text is some(text) {
    <div class="notice problem" role="alert">
      <p>
        if store.is_unreadable {
          "The club that was saved here can’t be read, so it isn’t the one that you see. Keep a copy before you go on."
        } else {
          "A club that was saved here earlier couldn’t be read, and has been set aside."
        }
      </p>
      <div class="row">
        <button on.click={Files.download(File([text], "swap-circle-damaged.json"))}>
          "Download it"
        </button>
        if not store.is_unreadable {
          <button on.click={delete_unreadable(text)}>"Delete it"</button>
        }
      </div>
    </div>
  }
  if store.saved.is_example and not store.is_unreadable {
    <div class="notice example">
      <p>"This is an example club, so try anything you like."</p>
      <button class="small" on.click={start_empty()}>"Start your own"</button>
    </div>
  }
}

action delete_unreadable(text: Text) {
  skip if running

  question = "Delete the club that couldn’t be read?"
  if await dialog.confirm(question, accept: "Delete", is_destructive: true) {
    unreadable.delete(text)
  }
}

fn download_backup() {
  Files.download(File([json.encode(store.saved)], "swap-circle-{calendar.today}.json"))
}

action restore(file: File) {
  skip if running

  text = await Files.read_text(file)
  menus.close_popover()
  backup = read_saved(text else "")
    else return toasts.show("That file isn’t a backup, or it has been damaged.", kind: :error)

  members = backup.club.members.size.with_noun("member", "members")
  if await may_replace("Restore this backup of {members}?") {
    changes.replace_all(backup, "Restored a backup.")
  }
}

action start_empty() {
  skip if running

  menus.close_popover()
  if await may_replace("Start an empty club?") {
    changes.replace_all(Saved { club: Club() }, "Started an empty club.")
    router.push("#proposals")
  }
}

action load_example() {
  skip if running

  menus.close_popover()
  if await may_replace("Load the example?") {
    changes.replace_all(store.example_saved(), "Loaded the example.")
  }
}

fn may_replace(question: Str) -> Bool {
  if not store.has_work_to_lose() { return true }

  detail = "It replaces all the members, things and rings that are here now."
  await dialog.confirm(question, detail: detail, accept: "Replace", is_destructive: true)
}
