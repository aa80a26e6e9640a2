# pearls

Stores scanned pearl surfaces as wavelets on a subdivided sphere. SPEC.md says what it's for.
