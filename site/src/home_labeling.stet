// The interviews that someone has been asked to label, on the first screen.
import ../../src/labeling { Sheet }
import ./labeling_screen { LabelingProgress }
import ./speech { Speech }

pub view ToLabel(sheets: [Sheet]) {
  live unfinished_first =
    sheets.sorted_by(sheet => sheet.questions.all(it => it.labels.kind() is not none))

  <section>
    <h2>"For you to label"</h2>
    <ul class="cards">
      for sheet in @unfinished_first {
        <li class="card sheet-card">
          <h3><a href="/label/{sheet.id}">"A classmate's questions"</a></h3>
          <p class="muted"><bdi>{sheet.class_title}</bdi></p>
          if sheet.questions.first() is some(first) { <Speech class="excerpt" text={first.text}/> }
          <footer><LabelingProgress questions={sheet.questions}/></footer>
        </li>
      }
    </ul>
  </section>
}
