// What the family takes to the engineer. It always shows the whole walk, and is all that's printed.
import icons { Icon }
import widgets/toasts
import ../drawing/paper
import ../rules/account { Account }
import ../rules/questions
import ../rules/words
import ../state/display
import ../state/house
import ../state/layout
import ./diagram { Figure, Sheet }
import ./load_table { LoadTable }
import ./loads { Loads }
import ./stage { Spotlight }

action copy_questions() {
  skip if running

  if await Clipboard.write(questions.as_letter(house.sketch, house.to_ask, display.precision)) {
    toasts.show("The questions are copied.")
  } else {
    toasts.show("This browser wouldn’t copy them.", kind: :error)
  }
}

pub view Report() {
  <section id="report" aria-labelledby="report-title">
    <header>
      <hgroup>
        <h2 id="report-title">"For our engineer"</h2>
        <p>{words.heading(house.sketch)}</p>
      </hgroup>
      <div class="row buttons">
        <button on.click={copy_questions()}>
          <Icon name={icons.clipboard}/>"Copy the questions"
        </button>
        <button on.click={Window.print()}><Icon name={icons.printer}/>"Print"</button>
      </div>
    </header>
    <p class="caution">{questions.caution}</p>
    if display.precision == :rounded { <p class="note">{questions.rounding_note}</p> }
    <div class="halves">
      <div class="stack"><FinalDiagram/><LoadTable/></div>
      <div>
        <h3>"Questions to ask"</h3>
        <ol id="questions">
          for question in house.to_ask {
            <li class.urgent={question.topic == :halted}>
              <span>"{question.findings.join(" ")} "</span>
              <strong>{question.topic.ask}</strong>
            </li>
          }
        </ol>
      </div>
    </div>
  </section>
}

view FinalDiagram() {
  walk = house.planned
  account = Account(walk, display.precision)

  <figure>
    <Sheet id="final" bounds={layout.bounds} role="img" aria-label="Diagram of loads">
      <Spotlight walk={walk}/>
      for member in paper.back_to_front(house.sketch.members) {
        <Figure shape={member.shape} status={member.status}/>
      }
      <Loads walk={walk}/>
    </Sheet>
    <figcaption>
      "{account.at_footings} at the footings + {account.traveling} still traveling "
      "{account.sign} {account.entered} entered. "
      "A bold figure under a name is all that the member carries, with its own weight. "
      if walk.halt is not none {
        "A plain one may be only part of that, since the walk halts. "
      }
      "Wider bands are heavier."
    </figcaption>
  </figure>
}
