import json { Json }

pub table Step | title: Str {
  typing       | "Type"
  checking     | "Check"
  comparing    | "Compare"
  setting_up   | "Set up"
}

pub Step is Json
