import ./loom/loom { Loom }
import ./panel { Panel }
import ./play
import ./shelf { Shelf }
import ./woven { Woven }

view Page() at "/" {
  <title>"{play.pattern.name} · Wind the Dyed Thread"</title>
  <div class="page" id="top">
    <header class="masthead">
      <hgroup>
        <h1>"Wind the Dyed Thread"</h1>
        <p>"The picture is already in the thread. Wind it so that the bands line up."</p>
      </hgroup>
    </header>
    if play.is_link_broken {
      <p class="alert warning">
        "That link doesn't lead to a pattern, so here's one from the book."
      </p>
    }
    <main>
      <div class="stage">
        if play.cloth is some(cloth) { <Woven cloth={cloth}/> } else { <Loom/> }
      </div>
      <Panel/>
    </main>
    <Shelf/>
  </div>
}
