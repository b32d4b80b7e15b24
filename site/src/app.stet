import widgets/toasts
import ./easel { Easel }
import ./lineup { Lineup }
import ./panel { Panel }
import ./pen

view Page() {
  <main class="light" on.keydown.escape={pen.cancel()}>
    <header>
      <h1>"One Stroke, " <em>"One Gymnast"</em></h1>
    </header>
    <div class="studio"><Easel/><Panel/></div>
    <Lineup/>
    <toasts.ToastList/>
  </main>
}
