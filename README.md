# Helpline Load and Recovery

An HTTP service that assigns waiting helpline conversations by urgency, protects volunteers'
recovery time, and keeps a supervisor available to every trainee.
