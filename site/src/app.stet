import ./easel { Easel }
import ./panel { Panel }
import ./session
import ./toolbar { Actions, Widths }

view Page() {
  <main class="light">
    <header>
      <h1>
        <span class="heavy">"Heavy Ink,"</span>" "<span class="sleeping">"Sleeping Turtle"</span>
      </h1>
      <p>"Your brush paints only land, and land is heavy. Any blue you want has to be caught."</p>
      <div class="starts">
        <button on.click={session.start_over(:solo)}>"New picture"</button>
        <button on.click={session.start_over(:duel)}>"Two-player match"</button>
      </div>
    </header>
    <Panel/>
    <Easel/>
    <Widths/>
    <Actions/>
  </main>
}
