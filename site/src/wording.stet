// How the page words and colors what the analysis found.
import ./rules/matching { Reason }

pub table tint(reason: Reason) -> Literal {
  :item(_) or :pair(_, _) => "scanned"
  :unexplained            => "unexplained"
  else                    => "allowed"
}
