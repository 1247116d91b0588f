# Ad auction clearing prices

Replaces the ranking and pricing of an advertising exchange's old Go module, and says which rule causes each change in revenue. SPEC.md has the brief, and NOTES.md the rules.
