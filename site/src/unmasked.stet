// A member's own figures after closing, with their labels and the places that they gave them.
import ../../share/face { Face }
import ../../share/plan { Question, split_words }
import ../../src/results { Report, Unmasked }
import ./construction { Construction }
import ./specimen { RunningText }
import ./wording { ordinal }

pub view UnmaskedFigures(question: Question, report: Report) {
  <section id="unmasked">
    <hgroup>
      <h2>"Your figures, unmasked"</h2><p id="my-gap">{describe_gap(report.my_gap)}</p>
    </hgroup>
    <div class="plates">
      for i, figure in report.figures key i {
        <Figure number={i + 1} figure={figure} question={question}/>
      }
    </div>
  </section>
}

fn describe_gap(my_gap: Int?) -> Text {
  gap = my_gap else return "You didn't vote in this ballot."
  if gap == 0 {
    return "You ranked the twins side by side. Only you can see this."
  }

  "You put {gap.with_noun("figure", "figures")} between the twins. Only you can see this."
}

view Figure(number: Int, figure: Unmasked, question: Question) {
  <figure class="plate">
    <div class="tags caption">
      <span class="my-place">
        if figure.my_place is some(place) { "Your {ordinal(place)}" }
      </span>
      match figure.appearance {
        :only => {}
        :counted_twin => <span class="twin">"Twin, counted"</span>
        :duplicate => <span class="twin">"Twin, struck out"</span>
      }
    </div>
    <Construction letter={question.letter} settings={figure.settings}/>
    <div class="sample">
      <RunningText
        face={Face(question.letter, figure.settings)}
        words={split_words(question.words)}
        lines={1}
      />
    </div>
    <figcaption><span class="figure-number">"Fig. {number}"</span><b>{figure.label}</b></figcaption>
  </figure>
}
