// What someone sees until they've signed in.
import icons { Icon }
import ./sign_in { SignInForm }

pub view Welcome() {
  <main class="welcome">
    <div class="stack">
      <p class="eyebrow"><Icon name={icons.chef_hat}/>"Owners' workshop manual"</p>
      <h1>"Surprise Kitchen Audit Draw"</h1>
      <Outline/>
    </div>
    <SignInForm/>
  </main>
}

pub view Outline() {
  <ol class="outline">
    <li>"Every kitchen holds at least one lot."</li>
    <li>"Each month, a sealed draw picks who is visited, and by whom."</li>
    <li>"Nobody chooses, and nobody is warned."</li>
    <li>"When the visits are done, anyone can check the draw."</li>
  </ol>
}
