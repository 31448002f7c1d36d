.reschedule .fields { grid-template-columns: repeat(auto-fit, minmax(11rem, 1fr)) }
