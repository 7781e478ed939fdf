.part { --gap: .4rem }
li { align-items: start; gap: .8rem }
