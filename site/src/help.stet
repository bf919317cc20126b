import widgets/dialog { Dialog }
import widgets/shortcuts
import ./keys { commands }

pub view Help(on.close) {
  <Dialog class="notebook" aria-label="How to play" on.close={on.close()}>
    <header>
      <h2>"How to play"</h2>
      <button class="ghost" on.click={on.close()}>"Close"</button>
    </header>
    <p>
      "Where a road cuts through a forest, conservation crews hang rope bridges so that monkeys "
      "needn't come down to cross. Every bridge begins as a thin cord, thrown over a branch."
    </p>
    <ol class="steps">
      <li>
        <b>"Lob the weight. "</b>
        "Drag to place the top of the arc and let go, or let go by the ground to call it off. Only "
        "the round limbs catch the cord, and flowering thickets slow the weight."
      </li>
      <li>
        <b>"See if it slides. "</b>
        "It comes down only while its pull beats the friction. Every bend adds some, and the cord "
        "saws in as it runs. A light weight may dangle, and a heavy one may fall short."
      </li>
      <li>
        <b>"Let the monkeys judge. "</b>
        "The bridge takes exactly the cord's path. It has to lead from the left tree to the right "
        "one, and they'll refuse it if it touches a limb that's too weak for them."
      </li>
      <li>
        <b>"Tug back after a miss. "</b>
        "The crew draws the weight back over the last limb, which has the blue arrow, and lets it "
        "drop. If they're holding it, they first tie on the weight that you've chosen. If it dangles, "
        "it goes up as it is. A tug counts as a throw, and changing the angle or the power reels the "
        "cord in. Three crossings on the map teach this."
      </li>
      <li>
        <b>"Call the neighbors after a win. "</b>
        "The troop from the next crossing comes to try your bridge. Heavier monkeys may refuse it, "
        "but that costs you nothing."
      </li>
    </ol>
    <shortcuts.Sheet commands={commands}/>
  </Dialog>
}
