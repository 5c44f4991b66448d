import icons { Icon }
import widgets/toasts
import ./address
import ./help { Help }
import ./keys
import ./loom/loom { Loom }
import ./panel { Panel }
import ./play
import ./shelf { Shelf }
import ./studio/studio { Studio }
import ./woven { Woven }

view Page() at "/" {
  <title>"{address.pattern.name} · Wind the Dyed Thread"</title>
  <div class="page" id="top" on.keydown={keys.press(event)}>
    <Masthead/>
    if address.is_broken {
      <p class="alert warning">
        "That link doesn't lead to a pattern, so here's one from the book."
      </p>
    }
    <main>
      <div class="stage">
        if play.cloth is some(cloth) { <Woven cloth={cloth}/> } else { <Loom/> }
      </div>
      <Panel/>
    </main>
    <Shelf/>
    <toasts.ToastList/>
  </div>
}

view Masthead() {
  var shows_help = false
  var shows_studio = false

  <header class="masthead">
    <hgroup>
      <h1>"Wind the Dyed Thread"</h1>
      <p>"The picture is already in the thread. Wind it so that the bands line up."</p>
    </hgroup>
    <div class="row">
      <button class="ghost" on.click={@shows_help = true}>
        <Icon name={icons.circle_question_mark}/>"How to play"
      </button>
      <button class="ghost" on.click={Window.scroll_to("book")}>
        <Icon name={icons.book_open}/>"Patterns"
      </button>
      <button class="ghost" on.click={@shows_studio = true}>
        <Icon name={icons.paintbrush}/>"Dye your own"
      </button>
    </div>
  </header>
  <Studio is_open={edit @shows_studio}/>
  if @shows_help { <Help on.close={@shows_help = false}/> }
}
