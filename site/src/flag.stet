import ../../share/nations { Nation }

// A flag is as tall as the text around it. It's always beside a name, so it needs no label.
pub view Flag(nation: Nation) {
  <span class="flag flag-{nation.name}" aria-hidden="true"></span>
}
