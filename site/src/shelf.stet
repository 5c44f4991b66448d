// The pattern book, with a link to each pattern.
import ./address
import ./chest
import ./drawing/fibers
import ./drawing/shapes { MotifPicture, Strokes }
import ./rules/book
import ./rules/cloth { Cloth }
import ./rules/pattern { Pattern }

pub view Shelf() {
  live woven_count = book.patterns.count(pattern => chest.cloth_for(pattern) is not none)

  <nav class="shelf" id="book" aria-label="The pattern book">
    <header>
      <h2>"The pattern book"</h2><p>"{@woven_count} of {book.patterns.size} woven"</p>
    </header>
    <ul>
      for pattern in book.patterns + chest.own_patterns { <li><Swatch pattern={pattern}/></li> }
    </ul>
  </nav>
}

view Swatch(pattern: Pattern) {
  live cloth = chest.cloth_for(pattern)

  <a
    href="/?pattern={pattern.id}"
    aria-current={if pattern.id == address.pattern.id { "page" }}
    on.click={Window.scroll_to("top")}
  >
    <div class="swatch" class.woven={@cloth is not none}>
      if @cloth is some(cloth) {
        <Cutting cloth={cloth}/>
      } else {
        <MotifPicture class="unwoven" motif={pattern.motif} aria-hidden="true"/>
      }
    </div>
    <strong>{pattern.name}</strong>
    <small>
      if @cloth is some(cloth) { "Woven, {cloth.percent}%" } else { {pattern.difficulty.label} }
    </small>
  </a>
}

// One repeat of a cloth.
view Cutting(cloth: Cloth) {
  <svg viewBox="-3 -2 {cloth.motif.width() + 6} {cloth.motif.height() + 4}" aria-hidden="true">
    <Strokes strokes={fibers.strokes(cloth.strands, 4)}/>
  </svg>
}
