// A person's name, with the address that shows whose account it is.
import ../../src/account { Identity }

// A name can have any characters. Without `bdi`, some of them would turn the address around.
pub view Who(person: Identity) {
  <span class="who">
    <bdi>{person.name}</bdi>" "<span class="email muted">"({person.email})"</span>
  </span>
}
