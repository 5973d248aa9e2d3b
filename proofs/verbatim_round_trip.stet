// Why a printed verbatim path is accepted. AGENTS.md says why the text's size is limited.
part of verbatim

// `to_plain` takes a verbatim spelling to the plain spelling of the same path.
pub proof fn to_plain_accepts_spelling(root: Root, components: [Text], text: Str) {
  spec joined = components.join(`\`)

  require root is :drive(_) | :share(_), roots.belongs_to(:windows, root)
  require are_names(components), text == spelling_of(root) + joined, text.size <= Size.max_items()

  claim to_plain(text) is some(plain) and plain == roots.spelling_of(root) + joined by {
    cases root
  }

  spec head = spelling_of(root)[4..spelling_of(root).size - 1]
  spec rest = text.bytes[4..]
  prove rest == head + `\` + joined
  if root is :share(share) {
    parts_join("UNC", '\\', share.server)
    parts_join(`UNC\`.bytes + share.server, '\\', share.name)
    prove head == `UNC\`.bytes + share.server + `\` + share.name
  } else {
    parts_one(head, '\\')
  }

  prove are_names(head.parts('\\'))
  parts_join(head, '\\', joined)
  if components.size > 0 { joined_parts(components) }
  prove text.strip_prefix(marker) is some(found)
    and found == rest
    and are_names(found.trim_suffix(`\`).bytes.parts('\\'))
}

proof fn joined_parts(components: [Text]) {
  decreases components.size

  spec joined = components.join(`\`)

  require components.size > 0, are_names(components)

  claim joined.parts('\\') == components and joined.size > 0 and not joined.ends_with(`\`)

  spec before = components[..components.size - 1]
  parts_join(before.join(`\`), '\\', components[before.size])
  if before.size > 0 { joined_parts(before) }
}
