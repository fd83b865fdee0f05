// Where a customer lists their private names, writes a question and previews it.
import calls
import icons { Icon }
import router
import ../../share/limits { Body, Subject }
import ../../share/saved_hiding
import ../../share/terms { Topic, Urgency }
import ../../src/opening { Question }
import ../../src/saved_names
import ../../src/tickets
import ./drafts { DraftChecks }
import ./example
import ./glossary_table { GlossaryTable }
import ./layout { Shell }
import ./name_fields { NameFields }
import ./preview
import ./saved_count { SavedCount }
import ./typed_names { TypedName }

// `like` is an earlier ticket, whose private names this one starts with.
view NewTicket(like: Text? = none) at "/new" in Shell {
  live like_names = await Server.tickets.names_from(like)
  live saved = await Server.saved_names.list()
  var first_names = @like_names.map(listed => listed.map(TypedName.of))
  var typed = @first_names else []
  var subject_text = ""
  var body_text = ""
  live prepared = saved_hiding.prepare(@saved)
  live listed = typed_names.usable(@typed)
  live hidden = drafts.hide(@prepared, @listed, @body_text, :question(@subject_text))
  live has_typed =
    @typed != (@first_names else []) or not @subject_text.is_blank() or not @body_text.is_blank()

  task guard_typing {
    run while @has_typed

    await router.ask_before_leaving("Leave without sending your question?")
  }

  action send(subject: Subject, body: Body, topic: Topic, urgency: Urgency) {
    skip if running

    to_send = typed_names.to_send(@typed)
    shown = @hidden else fail calls.invalid(limits.too_much_to_hide)
    previewed = opening.Preview { subject: shown.subject, body: shown.body }
    question = Question { topic, urgency, names: to_send, subject, body }
    id = await Server.opening.open(question, previewed)
    router.push("/tickets/{id}")
  }

  <title>"New ticket"</title>
  <header>
    <hgroup>
      <h1>"Ask a question"</h1>
      <p>
        "Write with your real names. Engineers get stand-ins, and their answer comes back in your names."
      </p>
    </hgroup>
    if @typed.is_empty() and @subject_text.is_blank() and @body_text.is_blank() {
      <button
        on.click={
          (@typed, @subject_text, @body_text) = (example.names, example.subject, example.body)
        }
      >
        "Try an example"
      </button>
    }
  </header>
  <form class="compose" data-never-store="" on.submit={send(form)}>
    <preview.NoSendingByEnter/>
    <div class="stack">
      <h2 class="step">"List your private names"</h2>
      <p class="muted">"Type or paste them, with commas between. Capitals don't matter."</p>
      if @first_names is none {
        <p class="alert warning">
          "That ticket's private names are no longer here, so list them again."
        </p>
      }
      <NameFields typed={edit @typed}/>
      <SavedCount count={@saved.size} joining={@hidden?.joining.size else 0}/>
      <h2 class="step">"Write your question"</h2>
      <QuestionFields subject={edit @subject_text} body={edit @body_text}/>
    </div>
    <div class="stack">
      <h2 class="step">"Check it, and send it"</h2>
      <DraftChecks
        hidden={@hidden}
        body={@body_text}
        saved={@saved}
        typed={edit @typed}
        is_sending={send.running}
      />
      <button class="primary"><Icon name={icons.send}/>"Send to support"</button>
      if @hidden is some(hidden) and not hidden.glossary.names.is_empty() {
        <GlossaryTable glossary={hidden.glossary}/>
      }
    </div>
  </form>
}

view QuestionFields(edit subject: Text, edit body: Text) {
  <div>
    <label>
      "Subject"
      <input name="subject" value={edit @subject} autocomplete="off" spellcheck="false"/>
    </label>
  </div>
  <div class="pair">
    <label>
      "Topic"
      <select name="topic" value="slow_query">
        for topic in Topic.all key topic { <option value={topic.name}>{topic.label}</option> }
      </select>
    </label>
    <label>
      "Urgency"
      <select name="urgency" value="normal">
        for urgency in Urgency.all key urgency {
          <option value={urgency.name}>"{urgency.label}: {urgency.meaning}"</option>
        }
      </select>
    </label>
  </div>
  <div>
    <label>
      "Question"
      // Some browsers send what they spell-check to another company.
      <textarea
        class="writing tall"
        name="body"
        value={edit @body}
        autocomplete="off"
        spellcheck="false"
        placeholder="Say what's wrong, and paste the query, its plan or the error."
      ></textarea>
    </label>
  </div>
}
