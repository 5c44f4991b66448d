// The finished cloth, which takes the frame's place.
import browser
import icons { Icon }
import ./address
import ./drawing/shapes { Strokes }
import ./drawing/weaving
import ./play
import ./rules/book
import ./rules/cloth { Cloth }
import ./words

pub view Woven(cloth: Cloth) {
  live drawing = weaving.draw(cloth)

  fn download() {
    Files.download(
      File([@drawing.to_svg()], "{address.pattern.name} ikat.svg", type: "image/svg+xml")
    )
  }

  <p class="caption" id="verdict" tabindex="-1" autofocus>{words.verdict(cloth.percent)}</p>
  <div class="cloth">
    <svg viewBox={@drawing.view_box} role="img" aria-label="Your woven cloth">
      <Strokes strokes={@drawing.strokes}/>
    </svg>
    <div class="reed"><div class="shuttle"></div></div>
  </div>
  <div class="afterward">
    <button on.click={play.return_to_frame()}>
      <Icon name={icons.arrow_left}/>"Back to the frame"
    </button>
    <button on.click={download()}><Icon name={icons.download}/>"Save picture"</button>
    if book.after(address.pattern.id) is some(next) {
      <a class="button onward" href="/?pattern={next.id}">
        "Next: {next.name}"<Icon name={icons.arrow_right}/>
      </a>
    }
  </div>
}
