// Takes the place of every screen while the saved register can't be read.
import icons { Icon }
import ../backups { OpenButton }

pub view Unreadable() {
  <title>"Can't be read · Marked Bee Register"</title>
  <header><h1>"The register can't be opened"</h1></header>
  <p class="alert danger" role="alert">
    "What's saved here can't be read or breaks the rules. It's been left as it is. If this device's clock is wrong, put it right and reload. Otherwise, download it before you replace it."
  </p>
  <div class="row">
    <button class="primary" on.click={backups.download_unreadable()}>
      <Icon name={icons.download}/>"Download what's saved"
    </button>
    <OpenButton/>
    <button class="danger" on.click={backups.start_afresh()}>"Erase the register"</button>
  </div>
}
