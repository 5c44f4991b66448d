import ./loom/loom { Loom }
import ./panel { Panel }

view Page() {
  <div class="page">
    <header class="masthead">
      <hgroup>
        <h1>"Wind the Dyed Thread"</h1>
        <p>"The picture is already in the thread. Wind it so that the bands line up."</p>
      </hgroup>
    </header>
    <main>
      <div class="stage"><Loom/></div>
      <Panel/>
    </main>
  </div>
}
