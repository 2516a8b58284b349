# dictation

A Stet package that turns a stream of dictated words into written text. SPEC.md describes it.
