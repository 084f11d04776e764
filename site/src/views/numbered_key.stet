// The key as numbered couplets, with a dotted line from each answer to where it leads.
import ../rules/couplets { Couplet }

pub view NumberedKey(all: [Couplet]) {
  <ol>
    for couplet in all {
      <li id="couplet-{couplet.number}" tabindex="-1">
        <b>{couplet.heading()}</b>
        <div>
          for at, line in couplet.lines key at {
            <p class="line">
              <span>{couplet.condition(line)}</span>
              <span class="leader"></span>
              match line.target {
                :groups(_, _) => <strong>{line.target.text()}</strong>
                :couplet(next) => <button
                  class="link"
                  aria-label="Go to couplet {next}"
                  on.click={Window.focus("couplet-{next}")}
                >
                  "{next}"
                </button>
              }
            </p>
          }
        </div>
      </li>
    }
  </ol>
}
