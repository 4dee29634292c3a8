// The screen for choosing a sky, and the targets in it.
import ./sky_choice { SkyChoice }

pub view Choosing() {
  <div class="choosing"><SkyChoice/></div>
}
