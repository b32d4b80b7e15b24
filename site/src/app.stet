import widgets/toasts
import ./easel { Easel }
import ./pen

view Page() {
  <main class="light" on.keydown.escape={pen.cancel()}>
    <header>
      <h1>"One Stroke, " <em>"One Gymnast"</em></h1>
    </header>
    <Easel/>
    <toasts.ToastList/>
  </main>
}
