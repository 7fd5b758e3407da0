// The courses of the dinner. One remark and its reply are passed during each.

// `morsel` is the part of it that Cousin Barnaby has his eye on.
pub table Course | morsel: Str {
  soup           | "bread roll"
  fish           | "potatoes"
  roast          | "stuffing"
  cheese         | "fig"
  cake           | "marzipan"
}
