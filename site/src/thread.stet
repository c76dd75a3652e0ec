// All that has been said and done about a request, oldest first.
import avatar { Avatar }
import ../../src/inbox { ShownEntry }
import ../../src/requests
import ./credit { Credit }

fn phrase(entry: ShownEntry) -> Text {
  entry.step?.phrase() else Text(entry.status?.verb else "commented")
}

pub view Thread(request_id: Text, entries: List<ShownEntry>) {
  <ol class="thread">
    for i, entry in entries key i {
      <li>
        <Avatar name={entry.author}/>
        <div>
          <p class="who">
            <b><bdi>{entry.author}</bdi></b>
            " {phrase(entry)}"
            if entry.step is some(:made_way(id, name)) { " " <a href="/requests/{id}">{name}</a> }
          </p>
          <Credit team={entry.team} email={entry.email} at={entry.at}/>
          if entry.words is some(words) { <p class="words">{words}</p> }
        </div>
      </li>
    }
  </ol>
  <form
    on.submit={
      await Server.requests.comment(request_id, form)
      form.reset()
    }
  >
    <textarea
      name="words"
      aria-label="Your comment"
      placeholder="Ask a question, or leave a comment"
      required
    ></textarea>
    <button>"Comment"</button>
  </form>
}
