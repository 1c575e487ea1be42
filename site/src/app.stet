// The frame round the screens. The screen's name is in the address's fragment, so that the page
// works from any folder of a plain file host.
import icons { Icon }
import router
import site
import widgets/dialog
import widgets/toasts
import ./parts/club_menu { ClubMenu, Notices }
import ./parts/form_dialog
import ./screens/map { MapScreen }
import ./screens/people { People }
import ./screens/proposals { Proposals }
import ./screens/rings { Rings }
import ./screens/things { Things }
import ./screens/wanted { Wanted }
import ./state
import ./state/changes
import ./state/history
import ./state/store

const config = site.Config { base: "./" }

// Nothing on the page writes the club without first checking that no other tab has overtaken it.
claim before store.change(_) { changes.begin_save returned true }
claim before store.set(_) { changes.begin_save returned true }

table Screen | label: Str {
  proposals  | "Proposals"
  rings      | "Rings"
  things     | "Things"
  wanted     | "Wanted"
  people     | "People"
  map        | "Map"
}

table icon_for(screen: Screen) -> icons.Drawing {
  :proposals => icons.sparkles
  :rings     => icons.handshake
  :things    => icons.package
  :wanted    => icons.megaphone
  :people    => icons.users
  :map       => icons.waypoints
}

view Page() {
  live addressed = Screen.from_name(router.fragment()) else :proposals
  var show = @addressed

  task follow_address {
    run while not form_dialog.has_typing
    restart on @addressed

    @show = @addressed
  }

  task start_at_top {
    restart on @show

    Window.scroll("html", 0, 0)
  }

  <div class="shell">
    <TopBar current={@show}/>
    <main>
      <Notices/>
      match @show {
        :proposals => <Proposals/>
        :rings => <Rings/>
        :things => <Things/>
        :wanted => <Wanted/>
        :people => <People/>
        :map => <MapScreen/>
      }
    </main>
  </div>
  <dialog.ConfirmDialog/>
  <toasts.ToastList/>
}

view TopBar(current: Screen) {
  <header>
    <a class="brand" href="#proposals"><Icon name={icons.refresh_cw}/>"Staff Swap Circle"</a>
    <nav>
      for screen in Screen.all {
        <a href="#{screen.name}" aria-current={if screen == current { "page" }}>
          <Icon name={icon_for(screen)}/>
          {screen.label}
          if screen is :rings and not state.active_rings.is_empty() {
            <span class="badge count" aria-hidden="true">"{state.active_rings.size}"</span>
          }
        </a>
      }
    </nav>
    <div class="row">
      <button
        class="ghost"
        aria-label="Undo"
        disabled={not history.can_undo}
        on.click={changes.undo()}
      >
        <Icon name={icons.undo_2}/>
        <span class="wide-only">"Undo"</span>
      </button>
      <ClubMenu/>
    </div>
  </header>
}
