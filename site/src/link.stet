// A study, packed into the end of a link.
import codec
import json
import ./study { Study }

pub const link_prefix = "study="

pub fn to_fragment(study: Study) -> Text { "{link_prefix}{codec.base64_url(json.encode(study))}" }

// Returns none if the link has been cut short, or holds a study that breaks a rule.
pub fn from_fragment(fragment: Str) -> Study? {
  bytes = try codec.from_base64_exact(try fragment.strip_prefix(link_prefix), codec.base64_url_safe)
  json.try_decode<Study>(try bytes.utf8())
}
