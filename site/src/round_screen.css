.waiting { max-height: 10.5rem; overflow-y: auto }
