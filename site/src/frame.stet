// What goes round every screen.
import icons { Icon }
import widgets/toasts

pub view Frame(children: view()) {
  <div class="shell">
    <header>
      <a class="brand" href="/"><Icon name={icons.waypoints}/>"Successor"</a>
    </header>
    <main class="flow">children()</main>
    <toasts.ToastList/>
  </div>
}
