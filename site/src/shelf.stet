// The pattern book, with a link to each pattern.
import ./drawing/shapes { MotifPicture }
import ./play
import ./rules/book
import ./rules/pattern { Pattern }

pub view Shelf() {
  <nav class="shelf" id="book" aria-label="The pattern book">
    <header><h2>"The pattern book"</h2></header>
    <ul>
      for pattern in book.patterns { <li><Swatch pattern={pattern}/></li> }
    </ul>
  </nav>
}

view Swatch(pattern: Pattern) {
  <a
    href="/?pattern={pattern.id}"
    aria-current={if pattern.id == play.pattern.id { "page" }}
    on.click={Window.scroll_to("top")}
  >
    <div class="swatch">
      <MotifPicture class="unwoven" motif={pattern.motif} aria-hidden="true"/>
    </div>
    <strong>{pattern.name}</strong>
    <small>{pattern.difficulty.label}</small>
  </a>
}
