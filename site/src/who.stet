// A person's name, with the address that shows whose account it is.
import ../../src/account { Identity }

// A name can have any characters, and without `bdi` and `dir` some would turn the address around.
pub view Who(person: Identity) {
  <span class="who">
    <bdi>{person.name}</bdi>" "<span class="email muted" dir="ltr">"({person.email})"</span>
  </span>
}
