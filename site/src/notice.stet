// Says that the saved sheet couldn't be read, and offers its text so that it can be mended.
import icons { Icon }
import ./unread

pub view Notice() {
  if unread.text is some(text) {
    <div class="notice alert warning">
      <p role="alert">
        "Your saved sheet couldn't be read, so these are the samples, with any changes that you've made."
      </p>
      <button class="small" on.click={download(text)}>
        <Icon name={icons.download}/>"Save the unread text"
      </button>
      <button class="ghost small" on.click={unread.dismiss()}>"Dismiss"</button>
    </div>
  }
}

fn download(text: Str) {
  Files.download(Files.from_bytes("unread-sheet.txt", "text/plain", text))
}
