// A question's label, beside its answer. For the instructor it's a menu that overrules it.
import calls
import icons { Icon }
import widgets/menus
import ../../share/kinds { Kind, Labels }
import ../../src/interviews { Summary }
import ../../src/labeling
import ../../share/exchanges { Exchange }
import ./kind_views { KindName }

pub view ExchangeLabel(interview: Summary, exchange: Exchange, number: Int) {
  if interview.is_mine {
    <KindName kind={exchange.labels.kind()}/>
  } else {
    <OverruleMenu interview_id={interview.id} exchange={exchange} number={number}/>
  }
  if history(exchange.labels) is some(note) { <small class="label-history muted">{note}</small> }
  if exchange.lost_instructor_label {
    <small class="reworded warning">"Reworded since the instructor labeled it"</small>
  }
}

fn history(labels: Labels) -> Text? {
  decided = try labels.instructor
  first = labels.classmate else return "Labeled by the instructor"
  if first == decided { "Confirmed by the instructor" } else { "Overruled, from {first.title()}" }
}

view OverruleMenu(interview_id: Str, exchange: Exchange, number: Int) {
  live labels = exchange.labels
  live decision = calls.deciding_on(Text(exchange.pair.question))

  fn overrule(kind: Kind?) {
    await Server.labeling.overrule(exchange.id, interview_id, @decision.seen, kind)
  }

  <menus.Menu class="small" aria-label="Label of question {number}">
    view label() {
      <KindName kind={@labels.kind()}/>
      <Icon name={icons.chevron_down}/>
    }
    for kind in Kind.all {
      <menus.RadioItem checked={@labels.kind() == kind} on.click={await overrule(kind)}>
        <KindName kind={kind}/>
      </menus.RadioItem>
    }
    if @labels.instructor is not none {
      <hr/>
      <menus.MenuItem on.click={await overrule(none)}>"Leave it to the labeler"</menus.MenuItem>
    }
  </menus.Menu>
}
