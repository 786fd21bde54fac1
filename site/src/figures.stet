// What the screens work out from a product's two scores.
import ../../src/rankings { Standing }
import ../../src/ratings { Rating }

pub fn marked_count(standing: Standing) -> Int { standing.all.count - standing.independent.count }

// What leaving out the marked reviews adds to its rating, if it has both.
pub fn rating_change(standing: Standing) -> Rating? {
  (try standing.independent.rating) - (try standing.all.rating)
}
