// The first screen, with whatever is waiting for this person.
import ../../src/account
import ../../src/classes
import ../../src/enrollment
import ../../src/interviews
import ../../src/labeling
import ./home_classes { JoinedClasses, TaughtClasses }
import ./home_interviews { MyFigures, MyInterviews }
import ./home_labeling { ToLabel }
import ./layout { Shell }

view HomeScreen() at "/" in Shell {
  live name = await Server.account.my_name()
  live may_teach = await Server.account.may_teach()
  live taught = await Server.classes.taught()
  live joined = await Server.enrollment.mine()
  live mine = await Server.interviews.mine()
  live sheets = await Server.labeling.assigned()

  <header><h1>"Sholem aleykhem, " <bdi>{@name}</bdi></h1></header>
  if @may_teach or not @joined.is_empty() or not @mine.is_empty() {
    <div class="home">
      <div>
        if @may_teach { <TaughtClasses taught={@taught}/> }
        if not @joined.is_empty() or not @mine.is_empty() {
          <MyInterviews mine={@mine} joined={@joined}/>
        }
        <MyFigures mine={@mine}/>
      </div>
      <div>
        if not @sheets.is_empty() { <ToLabel sheets={@sheets}/> }
        <JoinedClasses joined={@joined} may_teach={@may_teach}/>
      </div>
    </div>
  } else {
    <div class="card short-form"><JoinedClasses joined={@joined} may_teach={false}/></div>
    <p class="muted">
      "New to this? " <a href="/guide">"See how it works."</a>
      " If you teach a class, ask the site's admin to make you an instructor."
    </p>
  }
}
