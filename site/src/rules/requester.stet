// The people who ask the vault for seed.

// `goodwill` is what a shipment earns. A grower keeps what it's sent going for some years.
pub table Requester | label: Str                | reason: Str                              | seeds: Size | goodwill: Int | is_grower: Bool {
  school            | "Millbrook School"        | "for the children's garden"              | 30          | 2             | false
  chef              | "A restaurant's gardener" | "to put a forgotten flavor on the menu"  | 50          | 3             | false
  university        | "The university"          | "to look for resistance to a new blight" | 120         | 5             | false
  breeder           | "A plant breeder"         | "to breed for drier summers"             | 200         | 8             | false
  savers            | "The seed savers' circle" | "to share among its members"             | 60          | 2             | true
  farmers           | "A farmers' cooperative"  | "to bring it back to their fields"       | 150         | 5             | true
}
