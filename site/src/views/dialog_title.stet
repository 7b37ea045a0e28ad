import icons
import ./icon_button { IconButton }

pub view DialogTitle(title: Str, detail: Str, on.close) {
  <header>
    <hgroup><h2>{title}</h2><p>{detail}</p></hgroup>
    <IconButton label="Close" icon={icons.x} on.click={on.close()}/>
  </header>
}
