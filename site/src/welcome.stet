// What a visitor sees: what the app is for, beside the form to sign in.
import icons { Icon }
import ./layout { Brand }
import ./own_days { CustodyLegend }
import ./sign_in { SignInForm }

pub view Welcome() {
  <main class="welcome">
    <div class="stack pitch">
      <Brand/>
      <h1>"Find the families who have the same weekends as you"</h1>
      <p>
        "Every separated family keeps a different rhythm. Enter yours, and see who in your support group is free for a playdate, or for company when the house is quiet."
      </p>
    </div>
    <div class="door"><SignInForm/></div>
    <div class="stack">
      <Example/>
      <CustodyLegend>
        <li><span class="both"><Icon name={icons.star}/></span>"A playdate"</li>
      </CustodyLegend>
      <p class="promise">
        <Icon name={icons.lock}/>
        "Others see only a count of shared days until you both agree to connect."
      </p>
    </div>
  </main>
}

const yours = "KK--KKK--KK---"
const theirs = "-----KK--K----"

view Example() {
  <div
    class="example"
    role="img"
    aria-label="Two different fortnights, in which both parents have their children on three days"
  >
    <span></span>
    for i, letter in "MTWTFSSMTWTFSS".bytes key i { <small>{Char(letter)}</small> }
    <Fortnight name="You" letters={yours}/>
    <Fortnight name="Sam" letters={theirs}/>
    <strong>"Both"</strong>
    for i in 0..yours.size {
      <span class="both">
        if yours[i] == 'K' and theirs[i] == 'K' { <Icon name={icons.star}/> }
      </span>
    }
  </div>
}

view Fortnight(name: Str, letters: Str) {
  <strong>{name}</strong>
  for i, letter in letters.bytes key i {
    <span class="day" class.with_children={letter == 'K'} class.child_free={letter != 'K'}></span>
  }
}
