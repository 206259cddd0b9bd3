// What a visitor sees: the idea of the app, beside the form for signing in.
import ../../share/exchanges { measures_of }
import ../../share/findings
import ../../share/stories { usual_story_length }
import ./example
import ./length_chart { LengthChart }
import ./sign_in { SignInForm }
import ./speech { Speech }

pub view Welcome() {
  live exchanges = example.exchanges()
  live measures = measures_of(@exchanges)
  var chosen = 1

  <main class="welcome">
    <header>
      <p class="yiddish-title" lang="yi" dir="rtl">"פֿראַגעס וואָס עפֿענען מעשׂיות"</p>
      <h1>"Questions That Open Stories"</h1>
      <p class="muted">
        "Type up a practice interview, and learn which kinds of question drew long answers and which ended the story."
      </p>
    </header>
    <SignInForm/>
    <section aria-label="An example">
      <p class="muted">
        "The words in each answer of a made-up interview. Choose a bar to read it."
      </p>
      <LengthChart
        measures={@measures}
        judgments={stories.judge(@measures, usual_story_length)}
        run={findings.longest_run(@measures)}
        chosen={@chosen}
        on.choose={@chosen = value}
      />
      if @exchanges.get(@chosen) is some(exchange) {
        <div class="said">
          <Speech class="question" text={exchange.pair.question}/>
          <Speech text={exchange.pair.answer}/>
        </div>
      }
    </section>
  </main>
}
