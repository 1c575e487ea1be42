// The frame round the screens. The screen's name is in the query string, so that the page works
// from any folder of a plain file host.
import icons { Icon }
import site
import widgets/toasts
import ./screens/proposals { Proposals }

const config = site.Config { base: "./" }

table Screen | label: Str {
  proposals  | "Proposals"
}

table icon_for(screen: Screen) -> icons.Drawing { :proposals => icons.sparkles }

view Page(show: Screen = :proposals) at "/" {
  <div class="shell">
    <header>
      <a class="brand" href="?show=proposals"><Icon name={icons.refresh_cw}/>"Staff Swap Circle"</a>
      <nav>
        for screen in Screen.all {
          <a href="?show={screen.name}" aria-current={if screen == show { "page" }}>
            <Icon name={icon_for(screen)}/>
            {screen.label}
          </a>
        }
      </nav>
    </header>
    <main>
      match show {
        :proposals => <Proposals/>
      }
    </main>
  </div>
  <toasts.ToastList/>
}
