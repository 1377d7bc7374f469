/* A disabled fieldset leaves out links, and the host's menu above it. */
:global(.game:has(> .panels:disabled)) { pointer-events: none }
