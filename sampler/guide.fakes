import ../models/model { Model }
import ./layout { Layout }
import ./sums { Sum }

// Returns a guide like a long series' own: it has two tables, from sums that keep few endings.
pub fn narrow<M: Model>(model: M, layout: Layout) -> Guide {
  tables = [-4.0, 1.0].map(log_odds => Table(model, layout, Sum { log_odds, width: 2 }))
  Guide { size: layout.size, tables }
}
