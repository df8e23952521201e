/* A long address wraps, since two may differ only in the part that would be cut off. */
.handler { overflow-wrap: anywhere }
.handler small { display: block }
