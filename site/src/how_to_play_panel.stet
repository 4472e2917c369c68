// How to play.
import widgets/shortcuts
import ./bill { advice_fee, ashore_fee, bad_drop_fee, dollars, lift_fee, undo_fee }
import ./cargo { Container, Length, Port }
import ./containers { Crate }
import ./helps { help_commands }
import ./hold { Stowed, lowered }
import ./layout { spot_of }
import ./panels { PanelDialog, PanelTitle }
import ./rating { near_par }
import ./settings
import ./toolbar { toolbar_commands }

pub view HowToPlayPanel() {
  <PanelDialog aria-label="How to play" class="how-to-play">
    <PanelTitle>"How to play"</PanelTitle>
    <p>
      "Press Space, or tap the picture, to drop a container. It keeps some of its swing, and "
      "settles where the marker is. Its number is the port where it comes off."
    </p>
    <div class="lessons">
      <Lesson
        title="First port on top"
        drops={[(:violet, 3, 0), (:greenholm, 2, 0), (:redcliff, 1, 0)]}
      >
        "The ship calls at ports 1 to 5 in order. A stack like this one unloads for nothing."
      </Lesson>
      <Lesson
        title="Digging costs"
        drops={[(:redcliff, 1, 0), (:goldsand, 1, 1), (:bluehaven, 2, 0)]}
      >
        "A container over a delivery is lifted aside, and so is any over that, at "
        "{dollars(lift_fee)} each. This 4 is lifted twice."
      </Lesson>
      <Lesson
        title="Support both ends"
        drops={[(:violet, 1, 0), (:bluehaven, 1, 2), (:goldsand, 3, 0)]}
      >
        "A long container can bridge a gap. A drop with a loose end, or over the top, is taken "
        "back for {dollars(bad_drop_fee)}."
      </Lesson>
    </div>
    <p>
      "A container that has no place is left ashore for {dollars(ashore_fee)}, so watch the queue. "
      "Par is the bosun's bill for the same cargo. Match it for three stars, or come within "
      "{dollars(near_par)} for two."
    </p>
    <div class="thoughts">
      <p>
        <strong>"Ask the bosun (B), {dollars(advice_fee)}"</strong>
        " He plans the rest of the loading, and marks this container's place with an anchor. His "
        "figure is the bill he'd finish with. Keep asking and hit his marks, and it grows only by "
        "advice and bad drops."
      </p>
      <p>
        <strong>"Undo (U), {dollars(undo_fee)}"</strong>
        " The container stowed last goes back on the crane, and its lifts and any that it left "
        "ashore come off the bill. Other fees stay. You can undo one after another, until she sails."
      </p>
    </div>
    <div class="settings">
      <label>
        <input
          type="checkbox"
          role="switch"
          checked={settings.has_slow_crane}
          on.change={settings.set_slow_crane(checked)}
        />
        "Run the crane at half speed"
      </label>
      <shortcuts.Sheet commands={help_commands}/>
      <shortcuts.Sheet commands={toolbar_commands} class="keys"/>
    </div>
  </PanelDialog>
}

// Each drop is a port, a length and a column.
view Lesson(title: Str, drops: List<(Port, Length, Int)>, children: view()) {
  <figure>
    <svg viewBox="-30 -142 240 152" aria-hidden="true">
      for box in stack_up(drops) key box.container.id {
        <Crate container={box.container} spot={spot_of(box)}/>
      }
    </svg>
    <figcaption><strong>{title}</strong> children()</figcaption>
  </figure>
}

fn stack_up(drops: [(Port, Length, Int)]) -> List<Stowed> {
  var stowed = List<Stowed>()
  for id, (port, length, column) in drops {
    stowed.push(lowered(stowed, Container { id, port, length }, column))
  }

  stowed
}
