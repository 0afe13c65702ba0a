// What someone sees before they're in: the sign-in form, and then the wait for the manager.
import ../../share/olives { one_olive }
import ./olive_heap { Holding }
import ./painted_jar { PaintedJar }
import ./sign_in { SignInForm }

const for_show: List<Holding> = [
  Holding { id: "theirs", parts: 17 * one_olive, is_mine: false },
  Holding { id: "yours", parts: 2 * one_olive, is_mine: true },
]

pub view Welcome() {
  <main class="welcome">
    <div class="stack">
      <PaintedJar holdings={for_show} label="A painted jar of olives"/>
      <h1>"Olive Mill Draw"</h1>
      <p>
        "Everyone's olives ripen at once, so the jar decides who presses when. Rank your days, share a batch if your harvest is small, and get better odds next time if you miss out."
      </p>
    </div>
    <SignInForm/>
  </main>
}

pub view WaitingToBeLetIn() {
  <div class="interlude">
    <PaintedJar holdings={for_show} label="A painted jar of olives"/>
    <h1>"You're on the list"</h1>
    <p>
      "The draw is for the cooperative's members, so the manager has to let you in. This page will open as soon as that's done."
    </p>
  </div>
}
