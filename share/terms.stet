// How long an editor can leave a tray open.
pub table Term | label: Str   | length: Duration {
  hour         | "An hour"    | 1h
  day          | "A day"      | 24h
  days         | "Three days" | 72h
  week         | "A week"     | 168h
  month        | "Four weeks" | 672h
}
