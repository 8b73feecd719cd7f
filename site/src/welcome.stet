// What a visitor sees before signing in.
import icons { Icon }
import ./sign_in { SignInForm }

pub view Welcome() {
  <main class="welcome">
    <div class="stack">
      <p class="name"><Icon name={icons.bike}/>"Night Chains"</p>
      <h1>"A bed every night, and no day too long."</h1>
      <p class="muted">
        "Agents book a party's whole chain of inns in one go. Innkeepers offer their beds, and see who is riding in."
      </p>
      <svg viewBox="0 0 400 70" aria-hidden="true">
        <path d="M10 50 C50 50 65 18 105 18 S160 52 200 52 S255 18 295 18 S350 44 390 44"/>
        for (x, y) in [(10, 50), (105, 18), (200, 52), (295, 18), (390, 44)] key x {
          <circle cx={x} cy={y} r="7"/>
        }
      </svg>
    </div>
    <SignInForm/>
  </main>
}
