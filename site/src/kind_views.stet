// How each kind of question is shown and explained. Each has a letter as well as a color, so that
// nobody has to tell the colors apart.
import ../../share/kinds { Kind }
import ./speech { Speech }

pub table letter(kind: Kind?) -> Str {
  some(:open)      => "O"
  some(:yes_or_no) => "Y"
  some(:leading)   => "L"
  some(:follow_up) => "F"
  none             => "?"
}

// The class that gives an element and what's in it the kind's color, as `--kind`.
pub table color_class(kind: Kind?) -> Literal {
  some(:open)      => "kind-open"
  some(:yes_or_no) => "kind-yes-or-no"
  some(:leading)   => "kind-leading"
  some(:follow_up) => "kind-follow-up"
  none             => "kind-none"
}

pub fn title(kind: Kind?) -> Str { kind?.title() else "Unlabeled" }

table meaning(kind: Kind) -> Str {
  :open      => "Invites a story, and leaves its shape to the narrator."
  :yes_or_no => "Can be answered with a yes or a no."
  :leading   => "Suggests the answer that the interviewer expects."
  :follow_up => "Asks for more about something that was just said."
}

table example(kind: Kind) -> (Str, Str) {
  :open      => ("What was Friday like at home?", "ווי האָט אויסגעזען אַ פֿרײַטיק אין דער היים?")
  :yes_or_no => ("Did you speak Yiddish at home?", "האָט איר גערעדט ייִדיש אין דער היים?")
  :leading   => ("That must have been hard, no?", "דאָס איז זיכער געווען שווער, ניין?")
  :follow_up => ("And what happened then?", "און וואָס איז געשען דערנאָך?")
}

pub view KindMark(kind: Kind?) {
  <span class="kind-mark {color_class(kind)}" aria-hidden="true">{letter(kind)}</span>
}

pub view KindName(kind: Kind?) {
  <span class="kind"><KindMark kind={kind}/><span class="kind-name">{title(kind)}</span></span>
}

pub view KindGuide() {
  <dl class="kind-guide">
    for kind in Kind.all {
      <div>
        <dt><KindName kind={kind}/></dt>
        <dd>
          <p class="muted">{meaning(kind)}</p>
          <Speech text={example(kind).0}/>
          <Speech text={example(kind).1}/>
        </dd>
      </div>
    }
  </dl>
}
