.waiting { max-height: 11rem; overflow-y: auto }
