// Whether values are near what a test expects. Unless it says otherwise, that's to six places.

const six_places = 1e-6

// A missing value is only near another that's missing.
pub fn is_about(found: F64?, expected: F64?, margin: F64 = six_places) -> Bool {
  (some(a), some(b)) = (found, expected) else return found == expected
  a.is_near(b, margin)
}

pub fn are_about(found: [F64?], expected: [F64?], margin: F64 = six_places) -> Bool {
  found.size == expected.size
    and every index, value in found { is_about(value, expected[index], margin) }
}

pub fn are_all_about(found: [F64?], level: F64, margin: F64) -> Bool {
  found.all(value => is_about(value, level, margin))
}
