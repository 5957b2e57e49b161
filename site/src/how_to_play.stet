// The rules in short, for a newcomer.
import widgets/dialog
import ../../share/game { fresh_seconds, time_limit, tunnel_life, tunnel_seconds }

pub view HowToPlay(...section) {
  <section class="stack how-to-play" ...>
    <h2>"How to play"</h2>
    <TunnelPicture/>
    <ol>
      <li>"Run through all three checkpoints, a square at a time. The lowest time wins."</li>
      <li>"A step into fresh honey takes {fresh_seconds} seconds."</li>
      <li>
        "A square that a rival has left is a tunnel. For {tunnel_life} game seconds, it takes you just {tunnel_seconds}."
      </li>
      <li>"Whoever has used the least time moves next. Real time never counts."</li>
      <li>
        "The honey sets at {time_limit} seconds, and you're out if you haven't finished. A step that finishes your race counts, even if it ends past that."
      </li>
      <li>
        "With own routes, you pick your start and your order of checkpoints in secret. All are equally long."
      </li>
    </ol>
  </section>
}

// One unit here is one square.
view TunnelPicture() {
  <svg
    class="tunnel-picture"
    viewBox="-0.5 -0.5 5 2"
    role="img"
    aria-label="A rival leaves a tunnel behind. A step into it takes {tunnel_seconds} second, and one into fresh honey takes {fresh_seconds}."
  >
    <path class="grid" d="M-.5 .5h5M.5 -.5v2M1.5 -.5v2M2.5 -.5v2M3.5 -.5v2"/>
    <g class="tunnel">
      <path d="M1 0h3"/>
      for column in 1..=3 {
        <circle cx={column} cy="0" r={0.26 + 0.06 * F64(column)}/>
      }
    </g>
    <circle class="runner seat-0" cx="0" cy="0" r=".36"/>
    <text class="who" x="0" y="0">"You"</text>
    <circle class="runner seat-1" cx="4" cy="0" r=".36"/>
    <text class="who" x="4" y="0">"Rival"</text>
    <text class="cheap" x="1" y="0">"+{tunnel_seconds} s"</text>
    <text x="0" y="1">"+{fresh_seconds} s"</text>
    <text class="what" x="3" y="0">"tunnel"</text>
  </svg>
}

var is_open = false

pub view HowToPlayButton() {
  <button class="link" on.click={@is_open = true}>"How to play"</button>
}

// The layout draws this. Inside a race, the arrow keys that scroll it would make steps too.
pub view HowToPlayDialog() {
  if @is_open {
    <dialog.Dialog aria-label="How to play" class="how-to-play-dialog" on.close={@is_open = false}>
      <HowToPlay/>
      <button on.click={@is_open = false}>"Close"</button>
    </dialog.Dialog>
  }
}
