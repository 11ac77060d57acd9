// The dialog in which a print is shown and saved.
import browser
import widgets/dialog
import ./art/poster
import ./rules/sheet { Sheet }
import ./words

pub view PrintDialog(sheet: Sheet, on.close) {
  <dialog.Dialog class="print" aria-label="Your print" on.close={on.close()}>
    <h2>{words.outcome(sheet)}</h2>
    <canvas
      id="print"
      width="{poster.size.width}"
      height="{poster.size.height}"
      role="img"
      aria-label="A print of your picture"
      on.mount={if element.get_context("2d") is some(paper) { poster.print(paper, sheet) }}
    ></canvas>
    <footer>
      <button on.click={on.close()}>"Close"</button>
      <button class="primary" autofocus on.click={await save()}>"Keep this print"</button>
    </footer>
  </dialog.Dialog>
}

fn save() {
  shown = document.element("canvas#print")
  pen = OffscreenCanvas(shown.width, shown.height).get_context("2d") else return
  pen.draw_image(shown, 0, 0)
  png = await pen.canvas.convert_to_blob(type: "image/png")
  Files.download(File([png], "heavy-ink-sleeping-turtle.png", type: "image/png"))
}
