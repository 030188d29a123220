// A member's own figures after closing, with their labels and the places that they gave them.
import ../../share/face { Face }
import ../../share/plan { Question, split_words }
import ../../src/results { SheetReport, Unmasked }
import ./construction { Construction }
import ./result_wording { describe_gap }
import ./specimen { RunningText }
import ./wording { about, figure_name, id_prefix, ordinal }

pub view UnmaskedFigures(question: Question, report: SheetReport) {
  live prefix = id_prefix(report.sheet)

  <section id="{@prefix}unmasked">
    <hgroup>
      <h2>{about(report.sheet, "Your figures, unmasked")}</h2>
      <p id="{@prefix}my-gap">{describe_gap(report)}</p>
    </hgroup>
    <div class="plates">
      for i, figure in report.figures key i {
        <Figure name={figure_name(report.sheet, i + 1)} figure={figure} question={question}/>
      }
    </div>
  </section>
}

view Figure(name: Str, figure: Unmasked, question: Question) {
  <figure class="plate">
    <div class="tags caption">
      <span class="my-place">
        if figure.my_place is some(place) { "Your {ordinal(place)}" }
      </span>
      match figure.appearance {
        :only => {}
        :counted_twin => <span class="twin">"Twin, counted"</span>
        :duplicate => <span class="twin">"Twin, struck out"</span>
      }
    </div>
    <Construction letter={question.letter} settings={figure.settings}/>
    <div class="sample">
      <RunningText
        face={Face(question.letter, figure.settings)}
        words={split_words(question.words)}
        lines={1}
      />
    </div>
    <figcaption><span class="figure-number">{name}</span><b>{figure.label}</b></figcaption>
  </figure>
}
