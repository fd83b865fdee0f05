// What a visitor sees: the idea in three lines, beside the form to sign in.
import icons { Icon }
import ../../share/stand_ins { Swaps }
import ./marked_text { MarkedText }
import ./sign_in { SignInForm }

const real: Swaps = Map.of([("table_1", "patients"), ("column_1", "diagnosis")], pair => pair)
const question = "SELECT column_1 FROM table_1"
const answer = "CREATE INDEX ON table_1 (column_1)"

pub view Welcome() {
  <main class="welcome">
    <div class="stack">
      <p class="name"><Icon name={icons.venetian_mask}/>"Stand-in Desk"</p>
      <h1>"Database support, without your table names"</h1>
      <p class="muted">
        "List the names that are confidential. Our engineers get stand-ins for them, and their answer comes back in your names, ready to copy."
      </p>
      <dl class="panel demo">
        <dt>"You ask"</dt>
        <dd><MarkedText text={question} swaps={real}/></dd>
        <dt>"Engineers see"</dt>
        <dd>
          <MarkedText text={question} swaps={marked_text.unswapped(["table_1", "column_1"])}/>
        </dd>
        <dt>"You get back"</dt>
        <dd><MarkedText text={answer} swaps={real}/></dd>
      </dl>
    </div>
    <SignInForm/>
  </main>
}
