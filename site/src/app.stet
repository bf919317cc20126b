import browser
import ./art/brush { brush_for, canvas_height, canvas_width }
import ./art/scenery { paint_scenery }
import ./trail { trail }

var index = 0

view Page() {
  <main>
    <button on.click={@index = (@index + 1) % trail.size}>"Next crossing"</button>
    <canvas
      key={@index}
      width={canvas_width}
      height={canvas_height}
      role="img"
      aria-label={trail[@index].name}
      on.mount={if brush_for(element) is some(brush) { paint_scenery(brush, trail[@index]) }}
    ></canvas>
  </main>
}
