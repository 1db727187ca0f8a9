.name { display: grid; line-height: 1.3 }
.name small { font-weight: 400 }
.note { font-size: .85rem }
.why[data-kind=left_out] { --tone: var(--alarm) }
.why[data-kind=doubtful] { --tone: var(--gold) }
.why[data-kind=added] { --tone: var(--green) }
.why[data-kind=changed] { --tone: var(--blue) }
