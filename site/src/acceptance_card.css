.acceptance { --gap: .5rem }
