.readings { white-space: nowrap }
