// What a visitor sees.
import icons { Icon }
import ./sign_in { SignInForm }

pub view Welcome() {
  <main class="welcome">
    <div class="stack pitch">
      <p class="name"><Icon name={icons.flame}/>"Gas Days"</p>
      <h1>"Get connected sooner, together with your neighbors."</h1>
      <ol>
        <li><Icon name={icons.calendar_check}/>"Tick the dates when someone can be home."</li>
        <li><Icon name={icons.users}/>"See how many more neighbors each date needs."</li>
        <li><Icon name={icons.truck}/>"A crew comes when enough of you can do one day."</li>
        <li><Icon name={icons.lock}/>"Neighbors only see counts, never who is home when."</li>
      </ol>
    </div>
    <SignInForm/>
  </main>
}
