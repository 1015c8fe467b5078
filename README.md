# Farm Tips Retold Aloud

An HTTP store for spoken farm tips and their retellings in other languages. SPEC.md describes it.
