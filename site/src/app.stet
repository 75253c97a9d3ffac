// Already Under Warranty: a queue of repair bills, each set beside its machine's history.
import icons { Icon }
import site
import widgets/toasts
import ./places
import ./views/queue { QueueScreen }

const config = site.Config { base: "./" }

view Page() {
  <div class="shell">
    <header>
      <a class="brand" href="?show=queue">
        <Icon name={icons.shield_check}/>"Already Under Warranty"
      </a>
      <nav>
        <a href="?show=queue" aria-current={if places.current is :queue | :bill(_) { "page" }}>
          <Icon name={icons.inbox}/>"Queue"
        </a>
      </nav>
    </header>
    match places.current {
      :queue | :bill(_) => <QueueScreen/>
    }
    <toasts.ToastList/>
  </div>
}
