// What a newcomer has still to do before they have any matches.
import icons { Icon }
import ../../src/account { Me }

pub view FirstSteps(me: Me) {
  <ol class="steps">
    <Step number={1} is_done={me.has_profile}>
      <strong><a href="/profile">"Introduce yourself"</a></strong>
      <p>"Say whether you'd like playdates, adult company or both."</p>
    </Step>
    <Step number={2} is_done={me.has_calendar}>
      <strong><a href="/calendar/pattern">"Set your pattern"</a></strong>
      <p>"Tap in the days when your children are with you. It takes about a minute."</p>
    </Step>
    <Step number={3} is_done={me.standing is :admitted}>
      <strong>"A leader admits you"</strong>
      <p>"Only parents whom a leader has admitted can see each other."</p>
    </Step>
  </ol>
}

view Step(number: Int, is_done: Bool, children: view()) {
  <li class="card" class.done={is_done}>
    <span class="step-number">
      if is_done {
        <Icon name={icons.check}/> <span class="sr-only">"Done"</span>
      } else {
        {number}
      }
    </span>
    children()
  </li>
}
