.scope-picker { flex-wrap: nowrap }
.scope-picker label { flex: none; width: auto }
.narrowed { overflow-wrap: anywhere }
